.panel { align-content: start }
.bar { display: flex; height: 0.7rem; overflow: hidden; border-radius: 4px }
ul { display: flex; flex-wrap: wrap; gap: 0 0.9rem; margin: 0.3rem 0 0; padding: 0; list-style: none; font-size: 0.82rem }
i { display: inline-block; width: 0.65rem; height: 0.65rem; margin-right: 0.3rem; border-radius: 2px }
.garments { background: var(--moss) }
.scraps { background: #d9b35b }
.waste { background: var(--walnut) }
