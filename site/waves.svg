<svg xmlns="http://www.w3.org/2000/svg" viewBox="0 0 1440 280">
  <path d="M0 195q90-16 180 0t180 0 180 0 180 0 180 0 180 0 180 0 180 0v85H0z" fill="#6fc3c6"/>
  <path d="M0 232q90 18 180 0t180 0 180 0 180 0 180 0 180 0 180 0 180 0v48H0z" fill="#0b7a85"/>
</svg>
