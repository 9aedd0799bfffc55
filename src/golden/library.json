{"favorites":[
{"name":"Game 1","game":{"rules":{"board":{"width":7,"height":5,"shape":"no_corners","setup":"double_rows"},"turn":{"place_or_move":["touching_enemy",{"gait":"knight","crumbles":false}]},"capture":"converting","stuck":"loses","move_limit":79,"count":"largest_group","tie":"blue_wins"},"report":{"quick":{"playouts":150,"gold_wins":80,"blue_wins":72,"draws":8,"moves":3200,"captures":480,"ended_by_goal":152},"deep":{"playouts":1200,"gold_wins":14,"blue_wins":17,"draws":1,"moves":704,"captures":96,"ended_by_goal":31},"skill":{"games":32,"thinker_wins":31},"mirroring":{"games":64,"games_each_way":16,"fewest_losses":9},"safe_moves":8,"positions_searched":12345}}},
{"name":"Game 2","game":{"rules":{"board":{"width":5,"height":5,"shape":"no_middle","setup":"mingled"},"turn":{"place_then_move":[6,{"gait":"queen","crumbles":true}]},"capture":"sandwich","goal":"reach","stuck":"wins","move_limit":51,"count":"captures","tie":"draw"},"report":{"quick":{"playouts":150,"gold_wins":80,"blue_wins":72,"draws":8,"moves":3200,"captures":480,"ended_by_goal":152},"deep":{"playouts":1200,"gold_wins":14,"blue_wins":17,"draws":1,"moves":704,"captures":96,"ended_by_goal":31},"skill":{"games":32,"thinker_wins":31},"mirroring":{"games":64,"games_each_way":16,"fewest_losses":9},"safe_moves":8,"positions_searched":12345}}},
{"name":"Game 3","game":{"rules":{"board":{"width":5,"height":5,"shape":"pillars","setup":"pairs"},"turn":{"place":"touching_own"},"capture":"flipping","goal":"block","stuck":"skips","count":"nothing","tie":"draw"},"report":{"quick":{"playouts":150,"gold_wins":80,"blue_wins":72,"draws":8,"moves":3200,"captures":480,"ended_by_goal":152},"deep":{"playouts":1200,"gold_wins":14,"blue_wins":17,"draws":1,"moves":704,"captures":96,"ended_by_goal":31},"skill":{"games":32,"thinker_wins":31},"mirroring":{"games":64,"games_each_way":16,"fewest_losses":9},"safe_moves":8,"positions_searched":12345}}},
{"name":"Game 4","game":{"rules":{"board":{"width":6,"height":5,"shape":"whole","setup":"empty"},"turn":{"place_or_move":["in_line",{"gait":"step","crumbles":false}]},"capture":"landing","goal":{"avoid_line":3},"stuck":"loses","move_limit":44,"count":"pieces","tie":"blue_wins"},"report":{"quick":{"playouts":150,"gold_wins":80,"blue_wins":72,"draws":8,"moves":3200,"captures":480,"ended_by_goal":152},"deep":{"playouts":1200,"gold_wins":14,"blue_wins":17,"draws":1,"moves":704,"captures":96,"ended_by_goal":31},"skill":{"games":32,"thinker_wins":31},"mirroring":{"games":64,"games_each_way":16,"fewest_losses":9},"safe_moves":8,"positions_searched":12345}}},
{"name":"Game 5","game":{"rules":{"board":{"width":7,"height":5,"shape":"no_middle","setup":"home_rows"},"turn":{"move":{"gait":"glide","crumbles":true}},"capture":"peaceful","goal":{"capture":2},"stuck":"wins","count":"largest_group","tie":"blue_wins"},"report":{"quick":{"playouts":150,"gold_wins":80,"blue_wins":72,"draws":8,"moves":3200,"captures":480,"ended_by_goal":152},"deep":{"playouts":1200,"gold_wins":14,"blue_wins":17,"draws":1,"moves":704,"captures":96,"ended_by_goal":31},"skill":{"games":32,"thinker_wins":31},"mirroring":{"games":64,"games_each_way":16,"fewest_losses":9},"safe_moves":8,"positions_searched":12345}}},
{"name":"Game 6","game":{"rules":{"board":{"width":6,"height":5,"shape":"no_corners","setup":"flanks"},"turn":{"place_or_move":["apart_from_own",{"gait":"forward","crumbles":true}]},"capture":"leaping","goal":"gather","stuck":"skips","move_limit":55,"count":"largest_group","tie":"draw"},"report":{"quick":{"playouts":150,"gold_wins":80,"blue_wins":72,"draws":8,"moves":3200,"captures":480,"ended_by_goal":152},"deep":{"playouts":1200,"gold_wins":14,"blue_wins":17,"draws":1,"moves":704,"captures":96,"ended_by_goal":31},"skill":{"games":32,"thinker_wins":31},"mirroring":{"games":64,"games_each_way":16,"fewest_losses":9},"safe_moves":8,"positions_searched":12345}}},
{"name":"Game 7","game":{"rules":{"board":{"width":7,"height":5,"shape":"no_corners","setup":"corners"},"turn":{"place_or_move":["lowest",{"gait":"king","crumbles":true}]},"capture":"sandwich","goal":"connect","stuck":"loses","move_limit":76,"count":"pieces","tie":"draw"},"report":{"quick":{"playouts":150,"gold_wins":80,"blue_wins":72,"draws":8,"moves":3200,"captures":480,"ended_by_goal":152},"deep":{"playouts":1200,"gold_wins":14,"blue_wins":17,"draws":1,"moves":704,"captures":96,"ended_by_goal":31},"skill":{"games":32,"thinker_wins":31},"mirroring":{"games":64,"games_each_way":16,"fewest_losses":9},"safe_moves":8,"positions_searched":12345}}},
{"name":"Game 8","game":{"rules":{"board":{"width":7,"height":5,"shape":"pillars","setup":"home_rows"},"turn":{"place_or_move":["anywhere",{"gait":"rook","crumbles":true}]},"capture":"peaceful","goal":{"line":4},"stuck":"wins","count":"captures","tie":"draw"},"report":{"quick":{"playouts":150,"gold_wins":80,"blue_wins":72,"draws":8,"moves":3200,"captures":480,"ended_by_goal":152},"deep":{"playouts":1200,"gold_wins":14,"blue_wins":17,"draws":1,"moves":704,"captures":96,"ended_by_goal":31},"skill":{"games":32,"thinker_wins":31},"mirroring":{"games":64,"games_each_way":16,"fewest_losses":9},"safe_moves":8,"positions_searched":12345}}}
],"seen":[{"board":{"width":7,"height":5,"shape":"no_corners","setup":"double_rows"},"turn":{"place_or_move":["touching_enemy",{"gait":"knight","crumbles":false}]},"capture":"converting","stuck":"loses","move_limit":79,"count":"largest_group","tie":"blue_wins"}]}
