.stars, .star { display: inline-flex; }
.star { color: #a98a66; }

.star.earned {
  color: #a9531d;
  animation: earn 0.6s;
}

.star.earned :global(svg) { fill: #ffc233; }

@keyframes earn {
  40% { transform: scale(1.6) rotate(20deg); }
}

@media (prefers-reduced-motion: reduce) {
  .star.earned { animation: none; }
}
