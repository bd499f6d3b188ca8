// A juggler at work, with everything that's in the air.
import math { tau }
import ./exclamations { Exclamation }
import ./figures { Arm, Artist, Body }
import ./motion { Point }
import ./performer { Performer }
import ./prop_art { PropArt }
import ./props { Prop }

pub view Juggler(artist: Artist, performer: Performer, offerings: [Prop], has_trails: Bool) {
  objects = performer.performance.objects
  poses = List.filled_by(objects.size, object => motion.object_pose(performer, object))
  highest = poses.min_by(pose => pose.at.y.to_int_clamped())?.at else Point { x: 0.0, y: 0.0 }

  bursts = exclamations.of(performer)

  <g class="juggler juggler-{artist.name}">
    <Body
      artist={artist}
      dip={2.0 + 2.0 * (performer.time * tau).sin()}
      watched={highest}
      is_dismayed={not bursts.is_empty()}
    />
    if has_trails { <Trails performer={performer}/> }
    for hand in 0..2 {
      <Arm artist={artist} hold={motion.hand_position(performer, hand)}/>
    }
    for i, exclamation in bursts key i {
      <Burst exclamation={exclamation}/>
    }
    for object, pose in poses key object {
      <g
        class="object object-{object}"
        transform="translate({pose.at.written()}) rotate({pose.degrees.to_fixed(1)})"
      >
        <PropArt prop={offerings[object]}/>
      </g>
    }
  </g>
}

view Trails(performer: Performer) {
  for object, whereabouts in performer.performance.objects key object {
    if whereabouts is :thrown(beat, height) {
      <path class="trail height-{height}" d={motion.trail(beat, height, performer.time)}/>
    }
  }
}

// The height of the latest throw, in a speech bubble. It swells on each beat, so that two equal
// throws read as two.
pub view Call(performer: Performer) {
  place = performer.place() else return
  height = performer.performance.throws[place]
  swell = min(0.6 + 3.0 * performer.time.floor_mod(1.0), 1.0)

  <g class="call height-{height}" transform="translate(190 372) scale({swell})">
    <path d="M-30 10 L-58 30 L-20 25 A32 32 0 1 0 -30 10"/>
    <text>{height}</text>
  </g>
}

view Burst(exclamation: Exclamation) {
  <g class="burst" transform="translate({exclamation.at.written()}) translate(0 -96)">
    <path d="M-62 -4 l18 -8 l-8 -20 l24 7 l8 -18 l18 14 l18 -16 l9 19 l26 -7 l-7 20 l20 10 l-20 11 l9 21 l-27 -7 l-10 18 l-16 -15 l-18 16 l-8 -19 l-26 6 l7 -20 Z"/>
    <text y="-2">{exclamation.word}</text>
  </g>
}

// The juggler's name and throws, with the current one lit.
pub view Placard(artist: Artist, performer: Performer, is_secret: Bool = false) {
  throws = performer.performance.throws
  half_width = 9 + 19 * max(throws.size, 5)

  <g class="placard placard-{artist.name}" transform="translate(0 634)">
    <rect x={-half_width} width={2 * half_width} height="62" rx="8"/>
    <text class="billing" y="14">{artist.billing}</text>
    for place in 0..throws.size {
      beat = (place - performer.first_place).floor_mod(throws.size)
      height = throws[beat]
      <g
        class="throw height-{if is_secret { 0 } else { height }}"
        class.lit={performer.place() == beat}
        transform="translate({(2 * place + 1 - throws.size) * 19} 42)"
      >
        <circle r="16"/>
        <text>
          if is_secret { "?" } else { {height} }
        </text>
      </g>
    }
  </g>
}
