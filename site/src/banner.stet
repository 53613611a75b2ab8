// The picture of the fjord that heads the residents' screens.

pub view Banner(children: view()) {
  <div class="banner">
    <div class="words">children()</div>
    <svg viewBox="0 0 1200 240" preserveAspectRatio="xMaxYMax slice" aria-hidden="true">
      <path
        class="far"
        d="M380 200 560 120 620 140 740 44 800 92 860 62 950 130 1060 20 1130 76 1200 48V200Z"
      />
      <path
        class="snow"
        d="M740 44 772 70 752 66 738 80 726 66 706 71ZM1060 20 1098 50 1074 47 1058 64 1046 47 1026 54Z"
      />
      <path
        class="near"
        d="M0 200V186L240 178 420 190 600 172 700 140 770 168 840 200ZM930 200 1030 132 1090 146 1200 84V200Z"
      />
      <rect class="water" y="198" width="1200" height="42"/>
      <path class="wake" d="M700 219h90m-150 9h110m230-3h70m-620-8h80"/>
      <g transform="translate(810 146)">
        <path class="mast" d="M96 30V0"/>
        <path class="hull" d="M96 0l18 6-18 6Z"/>
        <rect class="cabin" x="62" y="28" width="46" height="26" rx="3"/>
        <path class="water" d="M69 35h9v9h-9ZM82 35h9v9h-9ZM95 35h9v9h-9Z"/>
        // The deck cargo is a row of books.
        <rect x="16" y="30" width="9" height="24" fill="#f2c14e"/>
        <rect x="26" y="24" width="9" height="30" fill="#8fc1a9"/>
        <rect x="36" y="33" width="8" height="21" fill="#f4efe4"/>
        <rect x="46" y="28" width="8" height="27" fill="#e8975a" transform="rotate(10 50 54)"/>
        <path class="hull" d="M2 53h112l26-7-20 28H12Z"/>
      </g>
    </svg>
  </div>
}
