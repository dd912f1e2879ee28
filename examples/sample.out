gloss 0..2 吾輩 わがはい
gloss 15..17 獰悪 どうあく
gloss 60..61 ※ むし
emphasis 3..7 猫である sesame_dots
upright 40..42 38
note 36 「ない」に傍線
glyph 60 「てへん＋劣」、第3水準1-84-77
