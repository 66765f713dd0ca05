/* The two striped bands are the lugs on the tire's shoulders. */
.tire {
  position: relative;
  display: flex;
  flex-direction: column;
  align-items: center;
  justify-content: center;
  gap: 2px;
  min-width: 0;
  height: auto;
  padding: 8px 3px 3px;
  color: #d9d5cd;
  background:
    repeating-linear-gradient(155deg, #0c0c0c 0 4px, #484745 4px 11px) left / 5px 100% no-repeat,
    repeating-linear-gradient(25deg, #0c0c0c 0 4px, #484745 4px 11px) right / 5px 100% no-repeat,
    linear-gradient(#0008, #0000 25% 70%, #0009),
    var(--rubber, #333230);
  border: 0;
  border-radius: 13px;
  box-shadow: inset 0 0 0 1px light-dark(#ffffff20, #ffffff50);
  font-size: 11px;
  font-weight: 400;
  font-variant-numeric: tabular-nums;
  line-height: 1.1;
  text-align: center;
  white-space: normal;
  cursor: grab;
  user-select: none;
  -webkit-touch-callout: none;
}

.is-moving { --rubber: #1a55a8 }
.is-held { opacity: 0.35 }

/* It hangs beside the pointer, so that it doesn't hide the wheel that it's over. */
.dragged {
  position: fixed;
  z-index: 20;
  width: 64px;
  height: 96px;
  transform: translate(10px, -85%) rotate(7deg);
  box-shadow: 0 0 0 2px var(--yellow), 0 14px 28px #0007;
  pointer-events: none;
}

.serial { color: #ffd559; font-size: 10.5px; font-weight: 700; line-height: 1; overflow-wrap: anywhere }
.diameter { color: #fff; font-size: 15px; font-weight: 700 }
.diameter small { margin-right: 1px; color: #d9d5cd; font-size: 10px; font-weight: 400 }

.tread-bar { flex: none; width: 64%; height: 4px; overflow: hidden; background: #ffffff30; border-radius: 2px }
.tread-bar span { display: block; height: 100%; background: #e9e5dc }

.marks { display: flex; align-items: center; gap: 3px; height: 14px; font-size: 9px; letter-spacing: 0.05em }
.patch { display: flex; padding: 1px; color: #1e1d1b; background: #ffab70; border-radius: 4px; font-size: 11px }
