import ./rules/liquid { Liquid }

pub table color_of(liquid: Liquid?) -> Literal {
  some(:pinot)      => "#b01e45"
  some(:syrah)      => "#5f2275"
  some(:chardonnay) => "#e9c23f"
  some(:rose)       => "#f5959c"
  some(:water)      => "#62c3ec"
  some(:sediment)   => "#8a6238"
  none              => "#e3e0d8"
}

pub view Swatch(liquid: Liquid) {
  <span class="swatch" style.background-color={color_of(liquid)}></span>
}
