// How each kind of note is shown. style.css gives each its color.
import icons { Icon }
import ../../share/note { Kind }

pub view KindIcon(kind: Kind) {
  <span class="kind kind-{kind.name}">
    match kind {
      :climb => <Icon name={icons.trending_up}/>
      :descent => <Icon name={icons.trending_down}/>
      :wind => <Icon name={icons.wind}/>
      :corner => <Icon name={icons.corner_up_right}/>
      :landmark => <Icon name={icons.landmark}/>
      :surface => <Icon name={icons.footprints}/>
      :tactics => <Icon name={icons.lightbulb}/>
    }
  </span>
}

pub view KindLabel(kind: Kind) {
  <span class="kind kind-{kind.name}"><KindIcon kind={kind}/>{kind.label}</span>
}
