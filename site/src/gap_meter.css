.meter-block { display: grid; gap: 0.6rem }

.meter {
  position: relative;
  display: flex;
  height: 1.75rem;
  margin-top: 1rem;
  border-radius: 3px;
  background: repeating-linear-gradient(135deg, var(--wall) 0 6px, transparent 6px 12px);
  box-shadow: inset 0 0 0 1px var(--border);
}

.patch { outline: 1px dashed rgb(255 255 255 / 0.7); outline-offset: -4px; transition: width 0.3s }
.pin { position: absolute; inset-block: -0.6rem -0.25rem; width: 2px; translate: -1px; background: var(--foreground) }
.pin::before { content: ""; position: absolute; top: -4px; left: -4px; width: 10px; height: 10px; border-radius: 50%; background: inherit }
.pin small { position: absolute; top: -0.5rem; right: 0.6rem; font-size: 0.75rem; line-height: 1.4; color: var(--muted-foreground) }
.verdict { font-weight: 600 }
.swatch { flex: none; width: 0.9rem; height: 0.9rem; border-radius: 2px }

.fabric-0 { background: #3f5f9b }
.fabric-1 { background: #c98a22 }
.fabric-2 { background: #5c8450 }
.fabric-3 { background: #b5503c }
.fabric-4 { background: #875589 }
.fabric-5 { background: #3b8388 }
