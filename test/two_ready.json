{"favorites":[],"seen":[],"ready":[{"rules":{"board":{"width":5,"height":6,"shape":"whole","setup":"double_rows"},"turn":{"move":{"gait":"forward","crumbles":false}},"capture":"landing","goal":{"capture":4},"stuck":"skips","move_limit":60,"count":"nothing","tie":"draw"},"report":{"quick":{"playouts":150,"gold_wins":80,"blue_wins":72,"draws":8,"moves":3200,"captures":480,"ended_by_goal":152},"deep":{"playouts":1200,"gold_wins":14,"blue_wins":17,"draws":1,"moves":704,"captures":96,"ended_by_goal":31},"strong":{"playouts":4000,"gold_wins":18,"blue_wins":12,"draws":2,"moves":800,"captures":100,"ended_by_goal":30},"skill":{"games":32,"thinker_wins":31},"mirroring":{"games":64,"games_each_way":16,"fewest_losses":9},"safe_moves":8,"positions_searched":100}},{"rules":{"board":{"width":5,"height":6,"shape":"whole","setup":"double_rows"},"turn":{"move":{"gait":"forward","crumbles":false}},"capture":"landing","goal":{"avoid_line":4},"stuck":"skips","move_limit":60,"count":"nothing","tie":"draw"},"report":{"quick":{"playouts":150,"gold_wins":80,"blue_wins":72,"draws":8,"moves":3200,"captures":480,"ended_by_goal":152},"deep":{"playouts":1200,"gold_wins":14,"blue_wins":17,"draws":1,"moves":704,"captures":96,"ended_by_goal":31},"strong":{"playouts":4000,"gold_wins":18,"blue_wins":12,"draws":2,"moves":800,"captures":100,"ended_by_goal":30},"skill":{"games":32,"thinker_wins":31},"mirroring":{"games":64,"games_each_way":16,"fewest_losses":9},"safe_moves":8,"positions_searched":101}}]}
