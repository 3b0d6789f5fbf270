// The cycle, drawn as a roundabout with a stop for each topic that the student needs.
import ../../src/progress { TopicProgress }

const road_radius = 82.0
const full_turn = 6.283185307179586

pub view Roundabout(topics: [TopicProgress]) {
  live completed = topics.count(topic => topic.standing is :completed)

  // The stops shrink when there are too many to fit around the road.
  live stop_radius = min(14.0, 0.42 * full_turn * road_radius / F64(max(topics.size, 1)))

  <svg
    viewBox="-105 -105 210 210"
    role="img"
    aria-label="{@completed} of {topics.size} topics completed"
  >
    <circle class="road" r={road_radius}/>
    <circle class="lane" r={road_radius}/>
    for index, topic in topics {
      angle = full_turn * F64(index) / F64(topics.size)
      <g
        class="stop {topic.standing.name}"
        transform="translate({(road_radius * angle.sin()).to_fixed(1)} {(-road_radius * angle.cos()).to_fixed(1)})"
      >
        <circle r={@stop_radius}/>
        <text font-size={@stop_radius}>"{topic.number else 0}"</text>
      </g>
    }
    <text class="total" y="-8">"{@completed}/{topics.size}"</text>
    <text class="caption" y="20">"completed"</text>
  </svg>
}
