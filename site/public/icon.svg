<svg xmlns="http://www.w3.org/2000/svg" viewBox="0 0 40 40"><path d="M14 8q6-8 12 0l10 17q5 11-7 11H11q-12 0-7-11z" fill="#fffdf6" stroke="#8a7460" stroke-width="2"/><path d="M13 23h14v13H13z" fill="#25372c"/></svg>
