.player { grid-area: player; display: flex; flex-direction: column; overflow: hidden }

.stage {
  flex: 1;
  display: grid;
  place-items: center;
  min-height: 0;
  background: #000;
  container-type: size;
}

/* The screen is as large as fits, and everything on it is sized by its width. */
.screen {
  position: relative;
  width: min(100cqw, 100cqh * 16 / 9);
  aspect-ratio: 16 / 9;
  overflow: hidden;
  color: #fff;
  outline: none;
  container-type: size;
  --video-fit: contain;
}

.screen p { margin: 0 }

.subtitle {
  position: absolute;
  inset: auto 10% 5%;
  font-size: max(12px, 2.9cqw);
  text-align: center;
  text-shadow: 0 1px 3px #000, 0 0 10px #000;
}

.offer {
  position: absolute;
  right: 3.5%;
  bottom: 15%;
  display: flex;
  gap: 8px;
  animation: arrive 0.25s;
}

.skip, .stay, .automatic, .notice p {
  height: auto;
  padding: 0.6em 1.2em;
  border: 0;
  border-radius: 6px;
  font-size: max(13px, 2.5cqw);
  font-weight: 600;
  font-variant-numeric: tabular-nums;
}

.skip { background: #fff; color: #111; box-shadow: 0 2px 14px #0008 }
.skip:hover { background: #ffe9b3 }
.counting { background: linear-gradient(to left, #b4bac7 var(--left), #fff var(--left)) }
.stay, .automatic, .notice p { background: #1b1e27dd; color: #fff }
.stay:hover { background: #3a4052 }
.automatic { display: flex; align-items: center; gap: 0.5em; outline: 1px dashed #fff9 }

/* This is for the editor's eyes. No viewer would see it. */
.loss { position: absolute; inset: 0; border: 3px solid var(--lost); pointer-events: none }

.loss p {
  position: absolute;
  top: 0;
  right: 0;
  display: flex;
  align-items: center;
  gap: 6px;
  padding: 3px 8px 5px 10px;
  border-radius: 0 0 0 8px;
  background: var(--lost);
  color: var(--backdrop);
  font-size: 13px;
  font-weight: 600;
}

.attach { position: absolute; top: 5%; right: 3.5% }
.notice { position: absolute; top: 5%; left: 3.5%; display: grid; justify-items: start; gap: 4px }
.notice p { animation: arrive 0.25s }

/* It leaves room for the button that attaches a video. */
.notice .unreadable { max-width: calc(93cqw - 150px); color: var(--lost) }

.waiting {
  position: absolute;
  inset: 0;
  display: grid;
  place-content: center;
  font-size: max(13px, 2.9cqw);
}

.end-card {
  position: absolute;
  inset: 0;
  display: grid;
  place-content: center;
  justify-items: center;
  gap: 16px;
  background: #05060a;
}

.end-card p { font: italic max(18px, 5cqw) Georgia, "Liberation Serif", serif }

.transport { display: flex; flex-wrap: wrap; align-items: center; gap: 6px 12px; padding: 7px 10px }
.keys { display: flex; align-items: center }

.play {
  margin-inline: 2px;
  border: 0;
  border-radius: 50%;
  background: var(--foreground);
  color: var(--backdrop);
}

.position { flex: 1; margin: 0; white-space: nowrap }

@keyframes arrive { from { opacity: 0 } }

@media (width < 720px) {
  .stage { flex: none; aspect-ratio: 16 / 9 }
  .transport { gap: 4px; padding-inline: 4px }
}

@media (prefers-reduced-motion: reduce) { .offer, .notice p { animation: none } }
