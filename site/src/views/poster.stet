// How an item looks. A poster stands in for the real artwork, and fills whatever box it's put in.
import icons { Icon }
import ../rules/item { Item, Picture }
import ../rules/plan { Advertiser, Color }

// `progress` goes from 0 to 1 as the item plays.
pub view Poster(item: Item, advertiser: Advertiser?, progress: F64 = 0.0) {
  <div
    class="poster for-{item.area.name}"
    style.--tint={tint(advertiser?.color)}
    style.--progress={progress}
  >
    <span class="art"><PictureIcon picture={item.picture}/></span>
    <div class="words">
      if advertiser is some(shop) { <span class="shop">{shop.name}</span> }
      <strong class.long={item.title.char_count() > 20}>{item.title}</strong>
      <span class="detail">{item.detail}</span>
    </div>
  </div>
}

// White text can be read on each of these. The center's own messages are slate.
pub table tint(color: Color?) -> Literal {
  none          => "#526380"
  some(:red)    => "#cf3434"
  some(:orange) => "#c2560c"
  some(:brown)  => "#96602f"
  some(:olive)  => "#74780f"
  some(:green)  => "#23843f"
  some(:teal)   => "#0d8080"
  some(:sky)    => "#0b7ab3"
  some(:blue)   => "#3560e0"
  some(:violet) => "#7c45d9"
  some(:pink)   => "#c9307f"
}

pub view PictureIcon(picture: Picture) {
  <Icon
    name={match picture {
      :star => icons.sparkles
      :coffee => icons.coffee
      :meal => icons.soup
      :pizza => icons.pizza
      :shoes => icons.footprints
      :shirt => icons.shirt
      :phone => icons.smartphone
      :film => icons.clapperboard
      :book => icons.book_open
      :gift => icons.gift
      :sale => icons.badge_percent
      :music => icons.music
      :parking => icons.square_parking
      :notice => icons.megaphone
    }}
  />
}
