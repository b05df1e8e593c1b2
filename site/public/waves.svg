<svg xmlns="http://www.w3.org/2000/svg" width="240" height="56" fill="#fff" fill-opacity="0.06">
  <path d="M0 16q60-24 120 0t120 0v40H0z"/>
  <path d="M0 36q60 20 120 0t120 0v20H0z"/>
</svg>
