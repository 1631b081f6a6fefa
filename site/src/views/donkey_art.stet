// The donkey, seen from the front. Its origin is on the ground between its hooves.
import ../donkeys { Donkey }
import ../stacks { Ears }

pub view DonkeyArt(donkey: Donkey, ears: Ears, has_walked: Bool) {
  <g class="donkey coat-{donkey.name} ears-{ears.name}" class.walked={has_walked}>
    <ellipse class="shadow" cy="-2" rx="78" ry="12"/>
    <g class="gait">
      <Body/>
      <g class="head">
        <g transform="translate(-22 -232)"><g class="ear left-ear"><Ear/></g></g>
        <g transform="translate(22 -232)"><g class="ear right-ear"><Ear/></g></g>
        <Face is_braying={has_walked}/>
        <Finery donkey={donkey}/>
      </g>
    </g>
  </g>
}

view Body() {
  <g class="tail">
    <path class="coat" d="M46-118q36 2 40 44l-8 1q-6-32-32-33z"/>
    <path class="mane" d="M82-82q16 16 4 40q-20-16-4-40z"/>
  </g>
  for x in [-52, 30] {
    <rect class="shade" x={x} y="-96" width="22" height="88" rx="7"/>
    <path class="mane" d="M{x}-20h22v13h-22z"/>
  }
  <ellipse class="coat" cy="-102" rx="60" ry="52"/>
  for x in [-32, 8] {
    <path class="coat" d="M{x}-78v66h24v-66"/>
    <path class="mane" d="M{x}-14h24l2 15h-28z"/>
  }
  <path class="blaze" d="M-26-118q2 36 26 46q24-10 26-46z"/>
}

view Ear() {
  <path class="coat" d="M-9 6C-26-30-19-72 0-98C19-72 26-30 9 6z"/>
  <path class="inner-ear" d="M0-8C-12-30-9-56 0-74C9-56 12-30 0-8z"/>
}

view Face(is_braying: Bool) {
  <path class="coat" d="M0-248C34-248 50-222 48-192L42-146H-42L-48-192C-50-222-34-248 0-248z"/>
  <path
    class="mane"
    d="M-20-241q2-16 12-21l3 9q6-13 15-13l-1 12q10 0 12 13l-8 14-6-8-8 13-6-13-7 7z"
  />
  <ellipse class="muzzle" cy="-148" rx="47" ry="35"/>
  for x in [-1, 1] {
    <ellipse class="dark" cx={17 * x} cy="-158" rx="4.5" ry="6.5"/>
    <g class="eye">
      <ellipse class="white" cx={21 * x} cy="-203" rx="13" ry="15"/>
      <g class="pupil">
        <circle class="dark" cx={20 * x} cy="-201" r="6.5"/>
        <circle class="glint" cx={20 * x + 2} cy="-204" r="2"/>
      </g>
    </g>
  }
  if is_braying {
    <path class="mouth" d="M-24-141q24 5 48 0q-4 23-24 23t-24-23z"/>
    <path class="white" d="M-10-139v9h20v-9zM0-139v9"/>
  } else {
    <path class="line" d="M-16-133q8-4 16 0t16 0"/>
  }
}

view Finery(donkey: Donkey) {
  match donkey {
    :clover => <g transform="translate(38 -230)" stroke-width="2">
      for petal in 0..6 {
        <ellipse fill="#fff" cy="-10" rx="5.5" ry="8" transform="rotate({60 * petal})"/>
      }
      <circle fill="#f5c34b" r="6"/>
    </g>
    :biscuit => <g fill="#d1432b">
      <path d="M0-104l-30-13v30zM0-104l30-13v30z"/>
      <circle cy="-103" r="7"/>
    </g>
    :plato => <g class="line">
      <circle cx="-22" cy="-202" r="19"/>
      <circle cx="22" cy="-202" r="19"/>
      <path d="M-3-205h6M-41-205l-7-3M41-205l7-3"/>
    </g>
    :nettle => <g>
      <path class="line" stroke-width="6" d="M-37-224l26 9M37-224l-26 9"/>
      <path fill="#fff" d="M-36-121q36 20 72 0l-36 56z"/>
      <path fill="none" stroke="#d1432b" d="M-21-102h42M-12-88h24M-8-109v28M8-109v28"/>
    </g>
    :duchess => <g stroke-width="2">
      <path fill="#f5c34b" d="M-19-243l-5-28 14 11 10-19 10 19 14-11-5 28z"/>
      for pearl in -4..=4 {
        <circle fill="#fff" cx={pearl * 10} cy={-98 - pearl * pearl} r="6"/>
      }
    </g>
  }
}
