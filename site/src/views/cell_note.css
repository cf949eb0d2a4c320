.note { position: relative; display: inline-flex; flex: none; align-items: center; gap: 0.15rem; color: var(--muted-foreground); font-size: 0.72rem }
.route-fresh { color: var(--primary-text) }
.route-frozen { color: var(--frozen) }
.cooked { min-width: 1.5rem }

.excluded {
  display: block;
  max-width: 45%;
  padding: 0.05rem 0.4rem;
  border-radius: 0.4rem;
  background: var(--destructive-fill);
  color: var(--destructive-foreground);
  font-weight: 700;
  overflow: hidden;
  text-overflow: ellipsis;
  white-space: nowrap;
}

.use { height: 75%; min-height: 0; padding: 0 0.55rem; border: 0; border-radius: 0.4rem; background: #f8d458; color: #3d2a00; font-size: 0.78rem; font-weight: 700 }
.use:hover { background: #ffe27f }

.legend { display: flex; flex-wrap: wrap; gap: 0.3rem 1.1rem; margin: 0.9rem 0 0 }
.legend .note { gap: 0.3rem; font-size: 0.8rem }
.keys { margin-inline-start: auto }

@media print, (pointer: coarse), (width < 40rem) {
  .legend .keys { display: none }
}
