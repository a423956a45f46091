"""Builds the large scripts that the tests issue."""

# The cast that takes the most memory for its size. A set has the most spare room just after it has doubled.
SHORT_NAMES = [chr(c) for c in range(35, 92)] + [f"{n:02}" for n in range(72)]


def script(scenes, cast, dialogue, prefix="p"):
    """Scenes of ten parts, each part two eighths long."""
    return [
        {
            "number": str(scene),
            "setting": {"location": f"Yalı {scene % 40}", "space": "interior", "light": "day"},
            "parts": [
                {"id": f"{prefix}{n}", "eighths": 2, "cast": cast(n), "dialogue": dialogue}
                for n in range(scene * 10, scene * 10 + 10)
            ],
        }
        for scene in range(scenes)
    ]


def split(scenes, prefix, size):
    """Cuts each part into pieces of one eighth, with `size` lines in each."""
    return [
        {
            **scene,
            "parts": [
                {
                    **part,
                    "id": f"{part['id']}{prefix}{at}",
                    "eighths": 1,
                    "dialogue": part["dialogue"][at : at + size],
                    "split_from": part["id"],
                }
                for part in scene["parts"]
                for at in range(0, len(part["dialogue"]), size)
            ],
        }
        for scene in scenes
    ]


def one_scene(dialogues, whole=None):
    """A script of one scene, with a part of one eighth for each id in `dialogues`."""
    parts = [
        {"id": id, "eighths": 1, "cast": [], "dialogue": lines, "split_from": whole} for id, lines in dialogues.items()
    ]
    return [{"number": "0", "setting": {"location": "Yalı", "space": "both", "light": "day"}, "parts": parts}]
