import /site/src/rules/animals { Animal }
import ./parts { Arms, Legs, Mirrored }

pub view Body(animal: Animal) {
  <g class="half body {animal.name}">
    match animal {
      :owl => <Owl/>
      :pig => <Pig/>
      :goat => <Goat/>
      :fish => <Fish/>
      :cat => <Cat/>
      :frog => <Frog/>
    }
  </g>
}

view Owl() {
  <Legs x={11} y={56}><path class="gold" d="M-3 0V8L-8 15-2 13 0 17 3 13 9 15 3 8V0Z"/></Legs>
  <Arms x={20} y={9}>
    <path class="trim" d="M-2-2Q22 4 23 38L16 33 14 42 7 35 2 40Q-6 20-2-2Z"/>
  </Arms>
  <path class="coat" d="M-15 0C-34 14-32 61 0 61S34 14 15 0Z"/>
  <ellipse class="pale flat" cy="35" rx="17" ry="21"/>
  <path class="marking" d="M-11 27l4 4 4-4M3 27l4 4 4-4M-4 36l4 4 4-4M-11 43l4 4 4-4M3 43l4 4 4-4"/>
}

view Pig() {
  <path class="curl" d="M30 44c8 4 17-1 14-8s-10 1-4 5 11-1 11-5"/>
  <Legs x={14} y={54}>
    <path class="coat" d="M-7 0V10H7V0"/>
    <path class="hoof" d="M-7 10V17H-1L0 14 1 17H7V10Z"/>
  </Legs>
  <Arms x={22} y={11}>
    <path class="coat" d="M0-6L19 6 13 16-4 8"/>
    <path class="hoof" d="M19 6L25 10 21 14 19 20 13 16Z"/>
  </Arms>
  <path class="coat" d="M-15 0C-42 12-42 61 0 61S42 12 15 0Z"/>
  <ellipse class="pale flat" cy="37" rx="20" ry="17"/>
  <path class="marking" d="M-2 43q2 3 4 0"/>
}

view Goat() {
  <Legs x={11} y={48}>
    <path class="coat" d="M-5 0V18H5V0"/>
    <path class="hoof" d="M-5 18L-6 25H-1L0 22 1 25H6L5 18Z"/>
  </Legs>
  <Arms x={18} y={11}>
    <path class="coat" d="M1-5L19 15 12 21-5 4"/>
    <path class="hoof" d="M19 15L25 21 20 23 17 27 12 21Z"/>
  </Arms>
  <path
    class="coat"
    d="M-15 0Q-27 14-26 32L-29 44-22 42-22 54-14 49-9 57-4 51 0 58 4 51 9 57 14 49 22 54 22 42 29 44 26 32Q27 14 15 0Z"
  />
  <path class="marking" d="M-16 30v8M16 30v8M-7 41v5M7 41v5"/>
  <path class="line" d="M-14 3L0 20 14 3"/>
  <path class="gold" d="M-8 33Q-6 30-6 25A6 6 0 0 1 6 25Q6 30 8 33Z"/>
}

view Fish() {
  <g transform="translate(0 50)">
    <path class="trim tail" d="M-6-2Q-20 6-24 23Q-8 24 0 15Q8 24 24 23Q20 6 6-2Z"/>
  </g>
  <Arms x={22} y={15}><path class="trim" d="M-2-4Q16-2 23 10Q16 11 16 18Q8 16-2 8Z"/></Arms>
  <path class="coat" d="M-15 0C-36 12-28 40-7 54H7C28 40 36 12 15 0Z"/>
  <path
    class="scales"
    d="M-21 16q7 9 14 0q7 9 14 0q7 9 14 0M-14 26q7 9 14 0q7 9 14 0M-7 37q7 9 14 0"
  />
}

view Cat() {
  <g transform="translate(20 50)">
    <path class="coat tail" d="M0-3Q17-3 18-20Q18-30 25-30T28-18Q26 6 0 6Z"/>
  </g>
  <Legs x={11} y={52}>
    <path class="coat" d="M-6 0V12H6V0"/>
    <path class="pale" d="M-7 18Q-9 9 1 9T10 18Z"/>
  </Legs>
  <Arms x={18} y={10}>
    <path class="coat" d="M1-5L17 12 9 20-5 5"/>
    <circle class="pale" cx="14" cy="17" r="6"/>
  </Arms>
  <path class="coat" d="M-15 0C-26 14-34 58 0 58S26 14 15 0Z"/>
  <ellipse class="pale flat" cy="33" rx="11" ry="19"/>
  <Mirrored><path class="marking" d="M22 25H16M23 34H16M21 43H15"/></Mirrored>
}

view Frog() {
  <Legs x={14} y={44}>
    <path class="trim" d="M6 14L-4 25 4 23 7 28 11 22 17 23 13 13Z"/>
    <path class="coat" d="M0-4Q22-18 26-6Q27 6 12 16L2 12Z"/>
  </Legs>
  <Arms x={19} y={10}>
    <path class="coat" d="M0-4L17 5 25 2 23 8 28 12 21 13 20 19 15 11-3 5Z"/>
  </Arms>
  <path class="coat" d="M-15 0C-32 14-30 56 0 56S32 14 15 0Z"/>
  <ellipse class="pale flat" cy="32" rx="15" ry="19"/>
  <Mirrored><path class="warts" d="M19 20h0M21 31h0M33 41h0"/></Mirrored>
}
