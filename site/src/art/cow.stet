// The cows' pictures. Each cow's colors are in cow.css, under her name.
import ../rules/cows { Cow }

pub type Pose = lying | sleeping | walking | grazing | grooming | indoors

table markings(cow: Cow) -> Str {
  :agnes   => "M-26-37h22q4 16-10 18q-16 0-12-18zM2-12q0-11 12-9q10 6 2 14q-12 4-14-5z"
  :bramble => "M-14-38h22q3 19 0 38h-22q-3-19 0-38z"
  :custard => "M-22-30q10-6 16 1q0 10-10 9q-9-2-6-10z"
  :duchess => "M-12-37h24q2 18-12 17q-14-2-12-17zM-35-22q4-10 13-5q5 10-4 14q-9 0-9-9z"
  :ember   => "M-26-32l-3 14 7-11zM-14-34l-3 17 7-14zM-2-34l-2 15 6-12zM8-22l-2 13 6-11z"
  :fig     => "M-26-27a4 4 0 1 0 0-.1zM-10-30a3 3 0 1 0 0-.1zM-6-18a5 4 0 1 0 0-.1zM5-28a2 2 0 1 0 0-.1z"
  :gertie  => "M-12-1q8-12 24-12q10-4 18-12q4 20-12 24z"
  :hazel   => "M-20-37h34q-14 13-34 0z"
}

// A whole cow, who faces right and rests on the origin.
pub view Body(cow: Cow, pose: Pose) {
  <g class="inked coat-{cow.name} pose-{pose.name}" style.--offbeat="{-1.3 * F64(Int(cow))}s">
    <ellipse class="shadow" cx="2" cy="1" rx="46" ry="8"/>
    for across in [-28, -17, 8, 19] {
      <rect class="coat leg" x={across} y="-22" width="8" height="22" rx="3"/>
    }
    <g class="trunk">
      <g class="tail">
        <path fill="none" d="M-36-26q-12 2-11 16"/>
        <ellipse class="marking" cx="-47" cy="-7" rx="3.5" ry="5.5"/>
      </g>
      <rect class="coat" x="-38" y="-38" width="70" height="38" rx="18"/>
      <path class="marking" stroke="none" d={markings(cow)}/>
      <rect fill="none" x="-38" y="-38" width="70" height="38" rx="18"/>
      <path
        class="coat tucked"
        d="M-30-10q2 11 12 11h14a4 4 0 0 0 0-8h-9M12 1h22a4 4 0 0 0 0-8h-14"
      />
      <g class="head"><Head cow={cow} is_asleep={pose == :sleeping}/></g>
    </g>
  </g>
}

// A cow's head, from the front, centered on the origin.
pub view Head(cow: Cow, is_asleep: Bool = false) {
  <g class="inked coat-{cow.name}">
    if cow == :ember {
      <path class="horn" d="M-9-14q-13 0-15-11q-4 16 14 17zM9-14q13 0 15-11q4 16-14 17z"/>
    } else if cow != :bramble {
      <path class="horn" d="M-11-12q-4-5-1-10q2 5 7 7zM11-12q4-5 1-10q-2 5-7 7z"/>
    }
    <path class="ear" d="M-11-10q-10-4-14 3q6 8 14 3zM11-10q10-4 14 3q-6 8-14 3z"/>
    <path class="face" d="M-12 8q-6-24 12-24t12 24z"/>
    if cow is :agnes | :custard {
      <path class="marking" stroke="none" d="M2-15q12 1 10 9q-10 1-10-9z"/>
    }
    if is_asleep {
      <path class="eyelids" d="M-9-3q3 3 6 0M3-3q3 3 6 0"/>
    } else {
      <path class="eye-whites" d="M-6-3h0M6-3h0"/>
      <path class="eyes" d="M-6-3h0M6-3h0"/>
    }
    <ellipse class="muzzle" cy="10" rx="13.5" ry="8.5"/>
    <path stroke-width="2.6" d="M-5 8.5v1M5 8.5v1"/>
    if cow == :ember {
      <path class="marking" d="M-13-6q0-12 13-12t13 12l-5-3-4 3-4-3-4 3-4-3z"/>
    }
    if cow == :duchess {
      <path stroke="#8f6bb8" stroke-width="8" d="M-9-15h0M0-18h0M9-15h0"/>
      <path stroke="#ffe07a" stroke-width="3" d="M-9-15h0M0-18h0M9-15h0"/>
    }
  </g>
}

// A head to put beside a cow's name, outside the map.
pub view Portrait(cow: Cow) {
  <svg class="portrait" viewBox="-27 -27 54 48" aria-hidden="true"><Head cow={cow}/></svg>
}
