.board { position: relative; container-type: inline-size; user-select: none; touch-action: manipulation }
.board > svg { display: block; width: 100%; height: auto; border-radius: 12px }
