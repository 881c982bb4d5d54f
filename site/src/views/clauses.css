header { display: flex; align-items: center; justify-content: space-between; gap: 1rem; }
header button { flex: none; }
ol { margin: 0; padding: 0; list-style: none; }

.clause { display: flex; align-items: center; gap: 0.25rem; margin: 0; padding-block: 0.7rem; border-top: 1px solid var(--border); }
.clause:first-child { margin-top: 0.9rem; }
.clause > :not(p) { flex: none; }
.clause p { flex: 1; margin-inline: 0.6rem; line-height: 1.7; overflow-wrap: anywhere; }
.clause strong { font-weight: 600; }
.clause.off p { color: var(--muted-foreground); text-decoration: line-through; }

.verb { margin-inline: 0.15rem; padding: 0.15rem 0.55rem; border-radius: 999px; background: var(--crust); white-space: nowrap; }
.verb.needs { background: color-mix(in srgb, var(--good) 14%, transparent); color: var(--good); }
.verb.bans { background: color-mix(in srgb, var(--bad) 12%, transparent); color: var(--bad); }
