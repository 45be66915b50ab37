.shade { fill: #0d0a12; opacity: 0; transition: opacity 0.35s }
.glimpsed { opacity: 0.45 }
.unseen { opacity: 0.84 }

.wake { fill: none; stroke: #8fe06a; stroke-opacity: 0.75; stroke-width: 5; stroke-linejoin: round }

.key { transition: scale 0.3s }
.carried { scale: 0.68 }

.bubble {
  position: absolute;
  width: max-content;
  max-width: 90%;
  padding: 0.3em 0.7em;
  border-radius: 0.8em;
  background: #fffaea;
  color: var(--ink);
  font-size: max(1.7cqw, 11px);
  font-weight: 600;
  line-height: 1.25;
  box-shadow: 0 2px 8px #0008;
  pointer-events: none;
}

.squelchy { background: #d3f7bd }
