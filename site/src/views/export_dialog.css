.export-dialog { width: min(720px, 100vw - 24px); max-width: none; --code-max-height: 34vh }
.alert + .alert { margin-top: 6px }
.stack { min-width: 0; padding-top: 10px }
