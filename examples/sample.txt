吾輩《わがはい》は猫である［＃「猫である」に傍点］。
人間中で一番｜獰悪《どうあく》な種族であったそうだ。
名前はまだ無い［＃「ない」に傍線］。
明治38年、1905年のことである。
※草を※［＃「てへん＋劣」、第3水準1-84-77］《むし》る。
