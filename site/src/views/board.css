.board { position: relative; container-type: inline-size; user-select: none; touch-action: manipulation }
.board > svg { display: block; width: 100%; height: auto; border-radius: 12px }

/* The slime introduces itself, from beside where it sits. */
.greeting {
  position: absolute;
  left: 61%;
  bottom: 85.5%;
  max-width: max(24%, 146px);
  padding: 0.3em 0.6em;
  border-radius: 0.9em 0.9em 0.9em 0;
  background: #d3f7bd;
  color: var(--ink);
  font-size: max(1.7cqw, 10.5px);
  font-weight: 600;
  line-height: 1.25;
}
