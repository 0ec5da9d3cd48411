form { display: flex; flex-direction: row; align-items: start; gap: 0.5rem; max-width: 52rem }
form > div { flex: 1 }
form > button { margin: 0 }
textarea { width: 100%; min-height: 0 }

ol { display: grid; gap: 1rem; margin: 1.25rem 0 0; padding: 0; list-style: none }
ol + .row { margin-top: 1.25rem }
li { display: grid; grid-template-columns: auto minmax(0, 1fr); align-items: start; gap: 0.75rem; margin: 0 }
li > div { display: grid; justify-items: start; gap: 0.3rem; padding-top: 0.35rem }
p { display: flex; flex-wrap: wrap; align-items: baseline; gap: 0 0.6rem; max-width: none; margin: 0 }
b { font-weight: 600 }
blockquote { max-width: 44rem; margin: 0; padding: 0.5rem 0.8rem; border: 0; border-radius: var(--radius); background: var(--selected); color: inherit; white-space: pre-line }
