// The landscape behind everything. Its colors follow the time of day, from style.css.

pub view Desert() {
  <div class="desert" aria-hidden="true">
    <div class="sun"></div>
    <svg viewBox="0 0 1600 800" preserveAspectRatio="none">
      <path
        class="far"
        d="M0 90C120 70 200 20 320 30S520 110 700 90 960 10 1120 40 1400 100 1600 50V800H0Z"
      />
      <path
        class="middle"
        d="M0 150C160 190 300 120 480 100S860 150 1060 140 1300 70 1400 80 1540 130 1600 140V800H0Z"
      />
      <path
        class="lee"
        d="M1400 80C1360 150 1500 200 1440 330L1600 400V140C1540 130 1500 90 1400 80Z"
      />
      <path
        class="near"
        d="M0 380C200 330 340 90 620 50 800 25 900 50 1020 90 1240 170 1380 330 1600 360V800H0Z"
      />
      <path
        class="lee"
        d="M1020 90C1180 260 1060 420 1260 560S1420 720 1380 800H1600V360C1380 330 1240 170 1020 90Z"
      />
      <path class="lee" d="M0 660C180 600 320 640 480 720S680 790 760 800H0Z"/>
    </svg>
  </div>
}
