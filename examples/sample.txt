吾輩《わがはい》は猫である。
人間中で一番｜獰悪《どうあく》な種族であったそうだ。
掌《てのひらに載せられた。
