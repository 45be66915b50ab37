/* As the page grows and shrinks, neither a scroll bar nor the browser's scrolling shifts the tools. */
:global(html:not(:has(dialog))) { overflow-y: scroll }
.steady { overflow-anchor: none }

/* Below the map, the button that goes on to the next evening keeps within this much of the width
   (sidebar.css), and "Open the dungeon" keeps to the right of it (hand.css). So wherever the page
   scrolls to, a second press doesn't spend the new evening. */
.steady { --onward-width: 40% }
