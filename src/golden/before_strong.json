{"favorites":[
{"name":"Tall","game":{"rules":{"board":{"width":5,"height":6,"shape":"whole","setup":"empty"},"turn":{"place_then_move":[2,{"gait":"queen","crumbles":true}]},"capture":"peaceful","stuck":"loses","count":"nothing","tie":"draw"},"report":{"quick":{"playouts":150,"gold_wins":80,"blue_wins":72,"draws":8,"moves":3200,"captures":480,"ended_by_goal":152},"deep":{"playouts":1200,"gold_wins":14,"blue_wins":17,"draws":1,"moves":704,"captures":96,"ended_by_goal":31},"skill":{"games":32,"thinker_wins":31},"mirroring":{"games":64,"games_each_way":16,"fewest_losses":9},"safe_moves":8,"positions_searched":12345}}},
{"name":"Wide","game":{"rules":{"board":{"width":6,"height":5,"shape":"whole","setup":"empty"},"turn":{"place_then_move":[2,{"gait":"queen","crumbles":true}]},"capture":"peaceful","stuck":"loses","count":"nothing","tie":"draw"},"report":{"quick":{"playouts":150,"gold_wins":80,"blue_wins":72,"draws":8,"moves":3200,"captures":480,"ended_by_goal":152},"deep":{"playouts":1200,"gold_wins":19,"blue_wins":13,"draws":0,"moves":704,"captures":96,"ended_by_goal":31},"skill":{"games":32,"thinker_wins":31},"mirroring":{"games":64,"games_each_way":16,"fewest_losses":2},"safe_moves":8,"positions_searched":12345}}}
],"seen":[{"board":{"width":5,"height":6,"shape":"whole","setup":"empty"},"turn":{"place_then_move":[2,{"gait":"queen","crumbles":true}]},"capture":"peaceful","stuck":"loses","count":"nothing","tie":"draw"},{"board":{"width":6,"height":5,"shape":"whole","setup":"empty"},"turn":{"place_then_move":[2,{"gait":"queen","crumbles":true}]},"capture":"peaceful","stuck":"loses","count":"nothing","tie":"draw"}]}
