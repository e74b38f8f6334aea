import /site/src/rules/animals { Animal }
import ./parts { Cheeks, Eyes, Mirrored }

pub view Head(animal: Animal) {
  <g class="half head {animal.name}">
    <path class="coat" d="M-14 0L-10-16H10L14 0Z"/>
    match animal {
      :owl => <Owl/>
      :pig => <Pig/>
      :goat => <Goat/>
      :fish => <Fish/>
      :cat => <Cat/>
      :frog => <Frog/>
    }
  </g>
}

view Owl() {
  <path
    class="coat"
    d="M-34-32C-36-46-33-58-28-71L-14-61Q0-66 14-61L28-71C33-58 36-46 34-32C32-12 18-4 0-4S-32-12-34-32Z"
  />
  <path class="trim flat" d="M-13-59Q0-63 13-59L0-44Z"/>
  <Mirrored><circle class="pale" cx="14.5" cy="-36" r="14.5"/></Mirrored>
  <Eyes x={14} y={-36} size={7.0}/>
  <path class="gold" d="M-5.5-27Q0-33 5.5-27L0-15Z"/>
}

view Pig() {
  <Mirrored><path class="trim" d="M31-44Q38-60 29-69Q16-69 8-58Z"/></Mirrored>
  <ellipse class="coat" cy="-33" rx="35" ry="29"/>
  <Cheeks x={24} y={-27}/>
  <ellipse class="trim" cy="-25" rx="14" ry="10"/>
  <Mirrored><ellipse class="ink" cx="5" cy="-25" rx="2" ry="3.2"/></Mirrored>
  <Eyes x={16} y={-41}/>
}

view Goat() {
  <Mirrored>
    <path class="horn" d="M5-58Q6-77 25-74Q15-69 17-54Z"/>
    <path class="trim" d="M19-52Q38-54 45-36Q29-32 19-41Z"/>
  </Mirrored>
  <path class="trim" d="M-10-18Q-10-6 0-1Q10-6 10-18Z"/>
  <path class="coat" d="M-24-46Q-23-63 0-63T24-46Q23-34 17-23Q13-13 0-13T-17-23Q-23-34-24-46Z"/>
  <path class="trim flat" d="M-9-61Q0-63 9-61L6-52 3-56 0-49-3-56-6-52Z"/>
  <path class="line" d="M-4-29L0-25 4-29M0-25V-22M-6-21Q-3-19 0-22Q3-19 6-21"/>
  <Eyes x={12} y={-42}/>
}

view Fish() {
  <path class="trim" d="M-17-54Q-16-70-7-66Q0-80 7-66Q16-70 17-54Z"/>
  <Mirrored>
    <path class="trim" d="M27-33L47-41Q43-34 47-28Q42-24 45-15L27-22Z"/>
  </Mirrored>
  <path class="coat" d="M0-62C20-60 32-44 32-30S20-4 0-4-32-16-32-30-20-60 0-62Z"/>
  <Mirrored>
    <circle class="pale" cx="16" cy="-39" r="9.5"/>
    <path class="marking" d="M25-25Q24-19 20-15"/>
  </Mirrored>
  <Eyes x={16} y={-39} size={5.0}/>
  <ellipse class="lips" cy="-19" rx="11" ry="8"/>
  <ellipse class="ink" cy="-19" rx="4.5" ry="2.8"/>
}

view Cat() {
  <Mirrored>
    <path class="coat" d="M32-38L29-70 7-57Z"/>
    <path class="inner-ear" d="M27-50L26-63 16-57Z"/>
  </Mirrored>
  <path class="coat" d="M0-60C20-60 34-48 35-30S18-4 0-4-36-12-35-30-20-60 0-60Z"/>
  <path class="marking" d="M0-57V-48M-8-56V-51M8-56V-51"/>
  <ellipse class="pale flat" cy="-19" rx="14" ry="10"/>
  <path class="lips" d="M-4-28H4L0-23Z"/>
  <Mirrored><path class="line" d="M0-23Q2-16 8-19M23-25L43-29M23-20L42-16"/></Mirrored>
  <Eyes x={15} y={-36}/>
}

view Frog() {
  <path
    class="coat"
    d="M-31-45A14 14 0 1 1-5-53H5A14 14 0 1 1 31-45Q40-38 40-27C40-11 22-4 0-4S-40-11-40-27Q-40-38-31-45Z"
  />
  <Mirrored>
    <circle class="pale" cx="18.5" cy="-53" r="8.5"/>
    <circle class="ink" cx="4" cy="-36" r="1.3"/>
  </Mirrored>
  <Cheeks x={30} y={-23}/>
  <path class="line" d="M-23-27Q0-9 23-27"/>
  <Eyes x={18} y={-53} size={4.8}/>
}
