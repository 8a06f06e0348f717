.export-dialog { width: min(720px, 100vw - 24px); max-width: none; --code-max-height: 34vh }
.alert + .alert { margin-top: 6px }
.stack { min-width: 0; padding-top: 10px }
.export-dialog :global([role="tablist"]) { flex-wrap: wrap; row-gap: 0 }

/* The warnings take more lines here, and would push Download off the screen. */
@media (width < 720px) {
  .export-dialog { --code-max-height: 26vh }
}
