// The hills and houses behind everything.

pub view Village() {
  <svg
    class="village"
    viewBox="0 0 1600 420"
    preserveAspectRatio="xMidYMax slice"
    aria-hidden="true"
  >
    <path fill="#c3e0b4" d="M0 170Q220 60 480 150T980 130 1600 110V420H0Z"/>
    <House x={70} y={146} roof="#dd8a76"/>
    <House x={150} y={128} roof="#9d9ac9"/>
    <Tree x={235} y={124}/>
    <Tree x={1330} y={92}/>
    <House x={1440} y={94} roof="#e5b566"/>
    <House x={1525} y={108} roof="#dd8a76"/>
    <path fill="#a9d492" d="M0 250Q300 170 640 240T1240 220 1600 230V420H0Z"/>
    <Tree x={60} y={250}/>
    <Tree x={1540} y={240}/>
    <path fill="#93c87c" d="M0 330Q400 270 800 325T1600 310V420H0Z"/>
  </svg>
}

view House(x: Int, y: Int, roof: Literal) {
  <g transform="translate({x} {y})">
    <path fill="#fff8e8" d="M-24 4V-34H24V4Z"/>
    <path fill={roof} d="M-31-32L0-60 11-50V-60H19V-43L31-32ZM-14 4V-16H-3V4ZM5-22H16V-11H5Z"/>
  </g>
}

view Tree(x: Int, y: Int) {
  <g transform="translate({x} {y})">
    <path fill="#a98a6a" d="M-4 4V-26H4V4Z"/>
    <path fill="#7dba78" d="M-14-20A15 15 0 0 1-19-48 19 19 0 0 1 19-48 15 15 0 0 1 14-20Z"/>
  </g>
}
