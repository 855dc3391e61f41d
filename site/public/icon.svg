<svg xmlns="http://www.w3.org/2000/svg" viewBox="-.6 -.6 1.2 1.2">
  <rect x="-.6" y="-.6" width="1.2" height="1.2" rx=".2" fill="#9c1730"/>
  <path fill="#fff6e3" d="M0-.5C.07-.5.105-.45.105-.39C.105-.32.07-.28.07-.21C.07-.08.2 0 .2.19C.2.32.15.42.11.5H-.11C-.15.42-.2.32-.2.19C-.2 0-.07-.08-.07-.21C-.07-.28-.105-.32-.105-.39C-.105-.45-.07-.5 0-.5Z"/>
  <path fill="#d8233c" d="M-.08-.25h.16v.08h-.16z"/>
</svg>
