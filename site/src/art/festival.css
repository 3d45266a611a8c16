.cheering { animation: hop 0.4s ease-out infinite alternate; }

@keyframes hop {
  to { translate: 0 -8px; }
}
