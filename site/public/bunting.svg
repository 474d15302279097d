<svg xmlns="http://www.w3.org/2000/svg" viewBox="0 0 80 16">
  <path fill="#c0182f" d="M0 0h20L10 16zM40 0h20L50 16z"/>
  <path fill="#fff" d="M20 0h20L30 16z"/>
  <path fill="#f0b323" d="M60 0h20L70 16z"/>
</svg>
