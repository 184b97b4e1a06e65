<svg xmlns="http://www.w3.org/2000/svg" viewBox="0 0 240 26">
  <defs>
    <path id="flag" fill-rule="evenodd" d="M2 0h36v21l-4.5 4-4.5-4-4.5 4-4.5-4-4.5 4-4.5-4-4.5 4L2 21Z
      M20 4l2.5 3.5L20 10l-2.5-2.5Z M20 18l2.5-3.5L20 12l-2.5 2.5Z M13 11l3.5-2.5L19 11l-2.5 2.5Z M27 11l-3.5-2.5L21 11l2.5 2.5Z
      M8 4l2 2-2 2-2-2Z M32 4l2 2-2 2-2-2Z M8 14l2 2-2 2-2-2Z M32 14l2 2-2 2-2-2Z"/>
  </defs>
  <use href="#flag" fill="#e0257f"/>
  <use href="#flag" x="40" fill="#f28a1e"/>
  <use href="#flag" x="80" fill="#17a8a0"/>
  <use href="#flag" x="120" fill="#8554c8"/>
  <use href="#flag" x="160" fill="#f2bd1d"/>
  <use href="#flag" x="200" fill="#4aa84e"/>
</svg>
