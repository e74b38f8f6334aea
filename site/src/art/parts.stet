// The pieces that the animals share. Every half is drawn upright with its neck at (0, 0), so a head
// goes up from there, a body goes down, and any two fit together.

// Draws its children on the right, and their reflection on the left.
pub view Mirrored(children: view()) {
  <g class="right-hand">children()</g>
  <g class="left-hand" transform="scale(-1 1)">children()</g>
}

// The children of these two are drawn from the joint, which the style sheet swings them about.
pub view Arms(x: Int, y: Int, children: view()) {
  <Mirrored><g transform="translate({x} {y})"><g class="arm">children()</g></g></Mirrored>
}

pub view Legs(x: Int, y: Int, children: view()) {
  <Mirrored><g transform="translate({x} {y})"><g class="leg">children()</g></g></Mirrored>
}

// The style sheet shows the open eyes inside anything that's `awake`, and otherwise the shut ones.
pub view Eyes(x: Int, y: Int, size: F64 = 4.4) {
  <Mirrored>
    <g transform="translate({x} {y}) scale({size / 4.0})">
      <path class="line eye-shut" d="M-4 0Q0 4 4 0"/>
      <g class="eye-open">
        <circle class="ink" r="4"/>
        <circle class="glint" cx="-1.2" cy="-1.4" r="1.4"/>
      </g>
    </g>
  </Mirrored>
}

pub view Cheeks(x: Int, y: Int) {
  <Mirrored><ellipse class="blush" cx={x} cy={y} rx="5.5" ry="3.6"/></Mirrored>
}

// Everyone who has a head again is given a handkerchief, in case.
pub view Handkerchief() {
  <g class="handkerchief">
    <path class="cloth" d="M-18 0H18Q19 5 14 8L0 19-14 8Q-19 5-18 0Z"/>
    <path class="spots" d="M-10 4.5h0M0 4.5h0M10 4.5h0M-4.5 10h0M4.5 10h0"/>
  </g>
}
