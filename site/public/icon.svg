<svg xmlns="http://www.w3.org/2000/svg" viewBox="0 -.5 8 8"><path d="M2 0h4v1h1v3h1v3H0V4h1V1h1z" fill="#b6362b"/><circle cx="4" cy="1.5" r=".7" fill="#f0c75e"/></svg>
