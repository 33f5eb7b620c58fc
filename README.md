# Assembly leaflets that work

An HTTP service that checks furniture assembly steps, and publishes them as leaflets.
