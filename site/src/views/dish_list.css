.dish { display: inline-flex; align-items: center; gap: 0.5rem; vertical-align: middle }
.other-name { margin-inline-start: 0.5rem }
.dish b { font-weight: 600; text-decoration: underline dotted var(--input); text-underline-offset: 0.25em }
.dish:hover b { color: var(--primary-text) }
