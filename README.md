# Lens Coating Chooser

Searches for thin coating layers that suppress reflections in a phone camera. See SPEC.md.
