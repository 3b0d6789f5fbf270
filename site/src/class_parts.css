.class-badges { --gap: 0.25rem }
.class-badges .badge { height: auto; white-space: normal; overflow-wrap: anywhere }
.class-picker { display: grid; gap: 0.375rem }
