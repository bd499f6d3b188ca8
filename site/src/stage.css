.stage {
  display: block;
  width: min(100%, 112dvh);
  margin: 0 auto;
  border-radius: 14px;
  box-shadow: 0 0 0 3px #8a6424, 0 20px 60px #000a;
}

/* A pause stops the page's clock, and this stops whatever moves without it. */
.paused :global(*) { transition: none !important; animation-play-state: paused !important }
