.signs { display: grid; grid-template-columns: repeat(auto-fill, minmax(min(20rem, 100%), 1fr)); gap: 1rem }
.sign { display: flex; flex-direction: column; gap: 0.25em; font-size: 1rem; overflow-wrap: anywhere }
.sign h2 { font-size: 2em }
.sign ol { flex: 1; padding: 0.75em 0; list-style: none }
.sign li { display: flex; gap: 0.75em; align-items: baseline; padding-block: 0.5em; border-top: 1px solid var(--border) }
.sign li b { min-width: 1.25em; color: var(--primary-text) }
.sign li span { flex: 1 }
.sign li small { font-size: 0.8em; white-space: nowrap }
.then { font-weight: 600 }

@media print {
  header { display: none }
  .signs { display: block }
  .sign { border: 0; box-shadow: none; font-size: 22pt }
  .sign + .sign { break-before: page }
}
