<svg xmlns="http://www.w3.org/2000/svg" viewBox="0 0 32 32">
  <rect width="32" height="32" rx="6" fill="#21302f"/>
  <path d="M3 20h26M3 26h26M16 17q-3 4 0 7t0 6" fill="none" stroke="#f3efe2"/>
  <ellipse cx="16" cy="10" rx="6" ry="7" fill="#9bd1ff"/>
</svg>
