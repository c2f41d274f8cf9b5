.days { display: grid; gap: 0.75rem; padding: 0; list-style: none }
.days > li { position: relative; display: flex; flex-wrap: wrap; gap: 0.75rem 1.25rem; align-items: center }
.days > li:hover { border-color: var(--primary) }

.date {
  display: grid;
  justify-items: center;
  width: 4rem;
  padding-block: 0.5rem;
  border-radius: var(--radius);
  background: var(--primary);
  color: var(--primary-foreground);
  line-height: 1.15;
}
.date b { font-size: 1.5rem }
.date small { color: inherit }
.past .date { background: var(--muted); color: var(--muted-foreground) }

.about { flex: 1 1 12rem; display: grid; gap: 0.125rem; overflow-wrap: anywhere }
.about a { color: inherit; font-size: 1.125rem; text-decoration: none }

/* The title's link covers its whole card. */
.about a::after { content: ""; position: absolute; inset: 0 }
