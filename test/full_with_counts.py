#!/usr/bin/env python3
"""Reads go on when the memory is full and each site has ten years of monthly counts."""
from full_server import check_full_with_monthly

check_full_with_monthly("cores", {"cores": 100}, capacity="100000.00")
