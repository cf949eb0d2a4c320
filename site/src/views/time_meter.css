.time-meter { display: flex; align-items: center; gap: 0.4rem; color: var(--muted-foreground); font-size: 0.8rem; white-space: nowrap }
.track { flex: 1; height: 0.35rem; border-radius: 1rem; background: color-mix(in oklab, var(--foreground) 12%, transparent); overflow: hidden }
.used { display: block; height: 100%; background: var(--packed); transition: width 0.2s }
.over { color: var(--destructive); font-weight: 700 }
.over .used { background: var(--destructive) }
