// The marks on a map, and the key to them. They differ in shape as well as in color.
import ../rules/navigator { Reading }

pub view CrustLine(path: Str, reading: Reading) { <path class="crust {reading.name}" d={path}/> }

pub view Track(path: Str) { <path class="track" d={path}/> }

// Two rails, which leave the crust and the wagon's own track to be seen between them.
pub view QuickestLine(path: Str) {
  <path class="quickest" d={path}/>
  <path class="between-rails" d={path}/>
}

pub view ErrorMark() { <circle class="error" r="13"/> }

pub view TrustMark() { <path class="trust" d="M0 -17L17 0L0 17L-17 0Z"/> }

pub view WindMark(reading: Reading) {
  if reading != :unknown {
    <g class="wind {reading.name}">
      <rect x="-7" y="-7" width="14" height="14" rx="3"/>
      match reading {
        :good => <path d="M-4 -3.5 l3 3.5 l-3 3.5 M1 -3.5 l3 3.5 l-3 3.5"/>
        :bad => <path d="M-3.5 0 h7"/>
        else => <QuestionMark/>
      }
    </g>
  }
}

pub view WellMark(reading: Reading) {
  <g class="well {reading.name}">
    <circle r={if reading == :unknown { 5 } else { 9 }}/>
    match reading {
      :good => <path d="M0 -5.5 L3.2 0.5 A3.4 3.4 0 1 1 -3.2 0.5Z"/>
      :bad => <path d="M-3.5 -3.5 l7 7 m0 -7 l-7 7"/>
      :disputed => <QuestionMark/>
      :unknown => {}
    }
  </g>
}

view QuestionMark() { <path d="M-2.3 -2 a2.3 2.3 0 1 1 2.3 2.3 v0.7 m0 3 v0.1"/> }

pub view MapKey(has_errors: Bool = false, has_trust: Bool = false, has_quickest: Bool = false) {
  <ul class="key" aria-label="Key to the map">
    <Entry label="firm"><CrustLine path="M-11 0h22" reading={:good}/></Entry>
    <Entry label="soft"><CrustLine path="M-8 0h18" reading={:bad}/></Entry>
    <Entry label="fair wind"><WindMark reading={:good}/></Entry>
    <Entry label="dead"><WindMark reading={:bad}/></Entry>
    <Entry label="sweet well"><WellMark reading={:good}/></Entry>
    <Entry label="dry"><WellMark reading={:bad}/></Entry>
    <Entry label="split">
      <CrustLine path="M-14 0h28" reading={:disputed}/><WindMark reading={:disputed}/>
    </Entry>
    <Entry label="you"><Track path="M-6 0h12"/></Entry>
    if has_quickest {
      <Entry label="quickest route"><QuickestLine path="M-5 0h10"/></Entry>
    }
    if has_errors { <Entry label="where rumor was wrong"><ErrorMark/></Entry> }
    if has_trust {
      <Entry label="taken on trust"><g transform="scale(0.8)"><TrustMark/></g></Entry>
    }
  </ul>
}

view Entry(label: Str, children: view()) {
  <li>
    <svg viewBox="-15 -15 30 30" width="24" height="24" aria-hidden="true">children()</svg>{label}
  </li>
}
