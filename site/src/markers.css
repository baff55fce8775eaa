/* What stands on a post begins at least this far up, so that it clears a pump's icon. */
.post { --clearance: calc(var(--pump-rise, -100) * 1cqh + 1.05rem); position: absolute; z-index: 2; translate: -50%; }

.post::after {
  content: "";
  position: absolute;
  bottom: 0;
  left: 50%;
  width: 0.8rem;
  aspect-ratio: 1;
  translate: -50% 50%;
  border: 2px solid #2b3a48;
  border-radius: 50%;
  background: white;
}

.top { position: absolute; bottom: max(100%, var(--clearance)); left: 50%; translate: min(-50%, var(--room-right, 100) * 1cqw - 100% - 3px); }
.flagpole { width: 2px; height: max(2.25rem, var(--clearance)); background: light-dark(#2b3a48, #d5dee6); }

.standpipe {
  width: 0.7rem;
  border-inline: 1.5px solid #ffffffd0;
  background: linear-gradient(#55b8f5, #1668b8);
  transition: height 0.6s ease-in-out;
  animation: fill 0.9s ease-out;
}

.standpipe.guess {
  background: repeating-linear-gradient(-45deg, #e0a21b 0 5px, #f7d37c 5px 10px);
  transition-duration: 0.1s;
  animation: none;
}

/* It's wider than a reading, so that its ends show from behind one. */
.guess-mark { position: absolute; width: clamp(4.25rem, 18cqw, 8rem); translate: -50% -50%; border-top: 3px solid var(--mine); }

@keyframes fill { from { height: 0; } }
