// A juggler at work, with everything that's in the air.
import math { tau }
import ./figures { Arm, Artist, Body }
import ./motion { Point }
import ./performer { Performer }
import ./prop_art { PropArt }
import ./props { Prop }

pub view Juggler(artist: Artist, performer: Performer, offerings: [Prop], has_trails: Bool) {
  objects = performer.performance.objects
  poses = List.filled_by(objects.size, object => motion.object_pose(performer, object))
  highest = poses.min_by(pose => pose.at.y.to_int_clamped())?.at else Point { x: 0.0, y: 0.0 }

  <g class="juggler juggler-{artist.name}">
    <Body
      artist={artist}
      dip={2.0 + 2.0 * (performer.time * tau).sin()}
      watched={highest}
      is_dismayed={false}
    />
    if has_trails { <Trails performer={performer}/> }
    for hand in 0..2 {
      <Arm artist={artist} hold={motion.hand_position(performer, hand)}/>
    }
    for object, pose in poses key object {
      <g
        class="object object-{object}"
        transform="translate({pose.at.written()}) rotate({pose.degrees.to_fixed(1)})"
      >
        <PropArt prop={offerings[object]}/>
      </g>
    }
  </g>
}

view Trails(performer: Performer) {
  for object, whereabouts in performer.performance.objects key object {
    if whereabouts is :thrown(beat, height) {
      <path class="trail height-{height}" d={motion.trail(beat, height, performer.time)}/>
    }
  }
}

// The height of the latest throw, in a speech bubble. It swells on each beat, so that two equal
// throws read as two.
pub view Call(performer: Performer) {
  place = performer.place() else return
  height = performer.performance.throws[place]
  swell = min(0.6 + 3.0 * performer.time.floor_mod(1.0), 1.0)

  <g class="call height-{height}" transform="translate(190 372) scale({swell})">
    <path d="M-30 10 L-58 30 L-20 25 A32 32 0 1 0 -30 10"/>
    <text>{height}</text>
  </g>
}
