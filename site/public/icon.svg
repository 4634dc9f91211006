<svg xmlns="http://www.w3.org/2000/svg" viewBox="0 0 64 64">
  <rect width="64" height="64" rx="12" fill="#f8f2e2"/>
  <path d="M8 20l10 5h28l10-5M5 35l12-3h30l12 3M10 52l9-11h26l9 11M22 3l7 9h6l7-9" fill="none" stroke="#172c52" stroke-width="3" stroke-linecap="round"/>
  <circle cx="32" cy="14" r="7" fill="#172c52"/>
  <ellipse cx="32" cy="50" rx="9" ry="11" fill="#172c52"/>
  <circle cx="32" cy="32" r="14" fill="#2563b8"/>
  <path d="M26 39l6-15 6 15M28 34h8" fill="none" stroke="white" stroke-width="3"/>
</svg>
