video {
  display: block;
  flex: 1;
  width: 100%;
  min-width: 0;
  height: 100%;
  background: #05060a;
  object-fit: var(--video-fit, cover);
}

.late { opacity: 0 }
