// Thimble, the shop's cat, on a folded length of wool.
pub view Cat() {
  <svg viewBox="0 0 80 56" aria-hidden="true">
    <rect x="3" y="46" width="74" height="9" rx="4.5" fill="#b6362b"/>
    <path d="M9 50.5h62" stroke="#f0c75e" stroke-dasharray="3 3"/>
    <path class="tail" d="M62 41q14-2 9-20"/>
    <path d="M18 46q-2-24 26-24 22 0 22 24z" fill="#2f2219"/>
    <path d="M9 5l9 8h10l9-8v20q0 13-14 13T9 25z" fill="#3d2c20"/>
    <path d="M18 44h6m6 0h6" stroke="#fdf8ec" stroke-width="5" stroke-linecap="round"/>
    <g class="eyes">
      <circle cx="17" cy="23" r="3.2" fill="#f0c75e"/>
      <circle cx="29" cy="23" r="3.2" fill="#f0c75e"/>
      <path d="M17 21v4m12-4v4" stroke="#20140c" stroke-width="1.6" stroke-linecap="round"/>
    </g>
    <path d="M21 28h4l-2 2.5z" fill="#e79a94"/>
    <path d="M13 30 2 28m11 4L3 34m30-4 11-2m-11 4 10 2" stroke="#a8946f" stroke-width=".7"/>
  </svg>
}
