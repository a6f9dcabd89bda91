.scene { position: relative; container-type: inline-size }
svg { display: block; width: 100%; height: auto; border-radius: 14px }
