{
  "classes": [
    {"name": "balanced", "count": 600000, "efficiency": 0.95, "cleanup_loss": 0.2},
    {"name": "short", "count": 150000, "efficiency": 0.99, "cleanup_loss": 0.6},
    {"name": "GC-rich", "count": 250000, "efficiency": 0.7, "cleanup_loss": 0.2},
    {"name": "rare hairpin", "count": 200, "efficiency": 0.35, "cleanup_loss": 0.2}
  ],
  "reagents": [
    {"name": "primers", "amount": 6e12},
    {"name": "nucleotides", "amount": 3e14, "per_copy": 300}
  ],
  "tag_miscopy_chance": 0.0005,
  "reads": 4e6,
  "cycles": [0, 4, 8, 12, 14, 16, 18, 20, 24, 28],
  "required_yield": 2e10,
  "required_share": 0.95,
  "trials": 200,
  "seed": 1,
  "sequencing": {"depths": [1e5, 2.5e5, 5e5, 1e6, 2e6], "required_molecules": 3e5, "max_duplicate_rate": 0.45}
}
