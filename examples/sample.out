gloss 0..2 吾輩 わがはい
gloss 15..17 獰悪 どうあく
