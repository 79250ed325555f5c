pub fn with_lid_propped(chimney: Chimney) -> Chimney { Chimney { ..chimney, lid: Lid() } }
