// The page's drawings. They're decoration, so screen readers skip them.
import ../rules/stage { Stage }

// One panel, as it looks when it leaves a stage. Each stage adds a layer to the one before.
pub view SamplePanel(stage: Stage) {
  <svg class="sample" viewBox="0 0 360 110" preserveAspectRatio="xMidYMid slice" aria-hidden="true">
    <Flats/>
    if stage != :flats { <Shading/> }
    if stage == :effects { <Effects/> }
  </svg>
}

view Flats() {
  <g class="inked">
    <rect x="-2" y="-2" width="364" height="114" fill="#8f9fe8"/>
    <circle cx="292" cy="36" r="20" fill="#ffe9a3"/>
    <path
      d="M-2 112V66h24V52h26v22h18V60h22v52z M262 112V78h22V68h24v16h20V58h34v54z"
      fill="#6f7cc9"
    />
    <path d="M40 112q34-4 52-26q100 8 178 0q18 22 52 26z" fill="#5fb0a5"/>
    <path
      d="M112 90l-10 22M140 91l-6 21M168 92l-2 20M196 92l2 20M224 91l6 21M250 89l10 23"
      fill="none"
    />
    <path
      d="M84 78q8 8 20 8q78 6 154 0q12 0 20-8q-2 14-20 14q-76 6-154 0q-18 0-20-14z"
      fill="#e9e3d5"
    />
    <path d="M112 86V38q0-8 14-8v8" fill="none"/>
    <rect x="117" y="38" width="18" height="22" rx="7" fill="#f0705a"/>
    <path d="M200 84q26 2 22-20q-1-6-6-5q-3 1-2 6q2 12-14 10z" fill="#f7ad5c"/>
    <path d="M166 88q-6-22 8-36h18q16 14 12 36z" fill="#f7ad5c"/>
    <path d="M165 38l-1-19l12 9q7-2 14 0l12-9l-1 19q4 18-18 18t-18-18z" fill="#f7ad5c"/>
    <path d="M169 53q14 7 28 0l1 6l6 12l-8 2l-3-11q-14 3-25-3z" fill="#d9434f"/>
    <rect x="170" y="68" width="20" height="13" rx="1" fill="#fffdf8"/>
    <path d="M170 69l10 7l10-7M175 39v4M191 39v4M179 46q2 3 4 0q2 3 4 0" fill="none"/>
  </g>
}

view Shading() {
  <g class="shadows">
    <rect width="360" height="110" opacity="0.2"/>
    <path d="M0 0h360v10q-90 2-130 12T0 26z" opacity="0.4"/>
    <path d="M-2 112V66h24V52h14v60z M48 74h18V60h10v52H48z M262 112V78h22V68h10v44z M328 58h16v54h-16z"/>
    <path d="M40 112q34-4 52-22l12 2q76 6 154 0l14-2l8 10q-50 4-100 2l-24 10z"/>
    <path d="M166 88q-6-22 3-32q-8-6-4-18l-1-19l8 6q-4 20 6 30q-12 14-6 33z"/>
    <path d="M284 18a20 20 0 1 0 22 32a22 22 0 0 1-22-32z" opacity="0.4"/>
  </g>
}

view Effects() {
  <g class="lights">
    <radialGradient id="glow">
      <stop offset="0" stop-color="#ffd98a" stop-opacity="0.95"/>
      <stop offset="1" stop-color="#ff9d5c" stop-opacity="0"/>
    </radialGradient>
    <circle cx="292" cy="36" r="56" fill="url(#glow)"/>
    <circle cx="126" cy="49" r="46" fill="url(#glow)"/>
    <path
      d="M202 21l-1 17q3 9-3 14M221 62q3 14-8 20"
      fill="none"
      stroke="#fff3c4"
      stroke-width="2"
    />
    <path d="M40 14l44 16" stroke="#fff" stroke-width="1.5" stroke-linecap="round" opacity="0.7"/>
    for i, (x, y) in [(86, 31), (24, 34), (150, 14), (236, 26), (246, 56), (338, 20)] key i {
      <path d="M{x} {y - 6}q1 5 6 6q-5 1-6 6q-1-5-6-6q5-1 6-6z" fill="#fff"/>
    }
  </g>
}

const max_cushions = 5
const cushion_height = 17

// The studio's cat sleeps on a cushion for each episode in hand, and is wide awake if there's none.
pub view CatOnCushions(count: Int) {
  live shown = min(count, max_cushions)

  <svg class="cat inked" viewBox="0 0 120 140" aria-hidden="true">
    for i in 0..@shown {
      <g class="cushion" transform="translate({i % 2 * 5 - 2} {-i * cushion_height})">
        <path d="M12 119q48-7 96 0q-4 8 0 17q-48 6-96 0q4-9 0-17z"/>
        <path d="M24 128h72" fill="none" stroke-dasharray="3 5" stroke-width="1"/>
      </g>
    }
    <g class="sleeper" style.translate="0 {-@shown * cushion_height}px" fill="#f7ad5c">
      <path d="M40 135q-2-32 28-32q28 0 28 32z"/>
      <path d="M66 104l-2 9M76 104l-3 9M86 110l-5 7" fill="none"/>
      <path d="M95 126q8 11-8 11H68q-5 0-5-4t5-4h16q7 0 11-3z"/>
      <path d="M23 118l-1-18l12 8q6-2 12 0l12-8l-1 18q5 18-17 18t-17-18z"/>
      if count > 0 {
        <path d="M28 121q3 4 7 0M45 121q3 4 7 0M36 127q2 3 4 0q2 3 4 0" fill="none"/>
        <path class="aside" d="M62 90h6l-6 7h6M74 84h8l-8 9h8" fill="none"/>
      } else {
        <circle cx="32" cy="120" r="4.5" fill="#fff"/>
        <circle cx="48" cy="120" r="4.5" fill="#fff"/>
        <path d="M32 120v1M48 120v1M37 130q3-3 6 0" fill="none"/>
        <path class="aside" d="M40 94V82M30 93l-5-9M50 93l5-9" fill="none"/>
      }
    </g>
  </svg>
}
