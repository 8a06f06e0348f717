.season { min-width: 0 }

.season span {
  overflow: hidden;
  font: italic 16px Georgia, "Liberation Serif", serif;
  text-overflow: ellipsis;
  white-space: nowrap;
}

.commands { display: grid; margin: -8px }
.commands :global(button) { justify-content: start; font-weight: 400 }
