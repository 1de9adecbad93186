// The parts of the map that never move.
import ../city/streets

const roads =
  streets.streets.map(street => "M " + street.map(((x, y)) => "{x} {y}").join(" L ")).join(" ")

const lake =
  "M 122 305 C 160 280 215 292 262 282 C 300 274 345 276 348 315 C 351 355 338 385 342 430"
    + " C 345 480 335 520 285 524 C 240 528 200 512 165 498 C 125 482 118 440 112 400 C 107 360 100 322 122 305 Z"

const river =
  "M 300 790 C 400 690 470 650 530 610 C 600 565 720 470 792 418 C 860 368 930 310 1060 255"

const canal = "M 452 0 C 440 60 462 110 448 160 C 440 205 470 208 560 206 C 640 204 700 200 706 250"
  + " C 710 300 680 345 700 400 L 728 462"

const hills = "M 0 250 C 40 270 52 330 46 400 C 44 470 90 560 170 578 C 240 594 305 580 312 625"
  + " C 316 670 290 715 262 760 L 0 760 Z"

pub view Scenery() {
  <defs>
    <pattern
      id="blocks"
      width="66"
      height="50"
      patternUnits="userSpaceOnUse"
      patternTransform="rotate(-1.5)"
    >
      <path
        class="blocks"
        d="M 2 2 h 26 v 20 h -26 z M 32 2 h 14 v 20 h -14 z M 50 2 h 14 v 32 h -14 z M 2 26 h 15 v 22 h -15 z M 21 26 h 25 v 22 h -25 z M 50 38 h 14 v 10 h -14 z"
      />
    </pattern>
  </defs>
  <rect class="ground" width="1000" height="740"/>
  <rect fill="url(#blocks)" width="1000" height="740"/>
  <path class="hills" d={hills}/>
  <path
    class="ridges"
    d="M 40 620 l 22 -26 l 22 26 M 72 606 l 16 -18 l 26 32 M 170 690 l 24 -28 l 24 28 M 206 676 l 16 -16 l 24 30 M 50 712 l 20 -22 l 20 22"
  />
  <path class="bank" d={river}/>
  <path class="river" d={river}/>
  <path class="canal" d={canal}/>
  <WestLake/>
  <path class="verges" d={roads}/>
  <path class="roads" d={roads}/>
  <text class="water-name" transform="translate(728 472) rotate(-37)">"Qiantang River"</text>
  <text class="water-name small" x="600" y="198">"Grand Canal"</text>
  <text class="hill-name" x="150" y="645">"Longjing Hills"</text>
}

view WestLake() {
  <path class="lake" d={lake}/>
  <path class="causeway" d="M 168 290 C 160 360 172 440 196 508 M 215 330 L 338 292"/>
  <ellipse class="island" cx="212" cy="326" rx="22" ry="10"/>
  <ellipse class="island" cx="244" cy="452" rx="13" ry="10"/>
  <path
    class="pagoda"
    d="M 262 502 v -8 M 254 508 l 8 -7 l 8 7 z M 251 517 l 11 -8 l 11 8 z M 248 527 l 14 -9 l 14 9 z"
  />
  <text class="water-name" x="250" y="428">"West Lake"</text>
}
