"""Parts of saved recipes that the scripts share."""


def jumbo_dot(flavor="cherry", x=199, y=199):
    return {"flavor": flavor, "thickness": "jumbo", "path": [{"x": x, "y": y}]}
