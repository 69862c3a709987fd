<svg xmlns="http://www.w3.org/2000/svg" viewBox="0 0 470 500" fill="none" stroke="#fff" stroke-opacity=".06" stroke-width="3">
  <path d="M470 30H328a237.5 237.5 0 0 0 0 440h142M470 170H280v160h190M430 220v60M430 210h-12a40 40 0 0 0 0 80h12"/>
  <circle cx="280" cy="250" r="60"/>
  <circle cx="418" cy="250" r="8"/>
</svg>
