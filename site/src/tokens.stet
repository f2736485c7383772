// A token looks like a little ball of yarn. Its sign tells it apart for those who can't go by
// color.
import icons { Icon }
import ./motifs { Pattern }

pub view Ball(yarn: Pattern) {
  <span class="ball yarn-{yarn.name}">
    match yarn {
      :heart => <Icon name={icons.heart}/>
      :star => <Icon name={icons.star}/>
      :rope => <Icon name={icons.dna}/>
      :fir => <Icon name={icons.tree_pine}/>
      :gull => <Icon name={icons.bird}/>
    }
  </span>
}

pub view SnagBall() {
  <span class="ball snag"><Icon name={icons.zap}/></span>
}
